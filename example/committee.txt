# Election of a committee of three
seats: 3
candidate: Ann
candidate: Amy
candidate: Abe
candidate: Bob
candidate: Bea

ties: backwards
lot: Ann > Amy > Abe > Bob > Bea
