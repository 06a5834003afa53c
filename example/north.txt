Ann Lee > Bo Chen
Bo Chen > Cy Diaz
Cy Diaz > Di Okoro > Bo Chen
Ann Lee
Di Okoro > Cy Diaz > Bo Chen
Bo Chen > Di Okoro > Cy Diaz
Ann Lee > Bo Chen
Ann Lee = Bo Chen
Cy Diaz > Bo Chen
Bo Chen > Cy Diaz
Ann Lee > Di Okoro
Di Okoro > Cy Diaz
