Cy Diaz > Bo Chen
Bo Chen > Ann Lee
Ann Lee > Cy Diaz
Bo Chen
Cy Diaz > Bo Chen
Ann Lee > Bo Chen
Bo Chen > Cy Diaz
Di Okoro > Bo Chen
Ann Lee
