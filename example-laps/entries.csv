bib,name,chip
201,Gus Adeyemi,G1
202,Hana Sato,H2
203,Ivo Petrov,I3
204,Jo Brandt,J4
205,Kit Moreau,K5
