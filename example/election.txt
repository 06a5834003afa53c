# Election of the general secretary
candidate: Ann Lee
candidate: Bo Chen
candidate: Cy Diaz
candidate: Di Okoro

ties: backwards
lot: Cy Diaz > Ann Lee > Di Okoro > Bo Chen
