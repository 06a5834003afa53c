Ann > Amy > Abe
Ann > Amy > Abe
Ann > Amy > Abe
Ann > Amy > Abe
Ann > Amy > Abe
Ann > Amy > Abe
Ann > Amy > Abe
Ann > Amy > Abe
Ann > Amy > Abe
Ann > Amy > Abe
Ann > Amy > Abe
Bob > Bea
Bob > Bea
Bob > Bea
Bob > Bea
Bob > Bea
Bob > Bea
Bob > Bea
Bob > Bea
Bob > Bea
