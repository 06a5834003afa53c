Ballots: 21 cast, 20 valid
Rejected: 1 with candidates ranked equally (first on line 8)
Ties: backwards
Lot: Cy Diaz > Ann Lee > Di Okoro > Bo Chen

Round 1: 20 active ballots in 13 piles, 11 to win
  Ann Lee       7
  Bo Chen       6
  Cy Diaz       4
  Di Okoro      3
  (exhausted)   0
  (valid)      20
Eliminated: Di Okoro
  to Bo Chen  1
  to Cy Diaz  2

Round 2: 20 active ballots in 8 piles, 11 to win
  Ann Lee       7
  Bo Chen       7
  Cy Diaz       6
  (exhausted)   0
  (valid)      20
Eliminated: Cy Diaz
  to Bo Chen   5
  (exhausted)  1

Round 3: 19 active ballots in 4 piles, 10 to win
  Ann Lee       7
  Bo Chen      12
  (exhausted)   1
  (valid)      20

Elected: Bo Chen
