bib,wave,division
101,red,F18-34
102,red,M18-34
103,red,F18-34
104,red,M18-34
105,red,F18-34
106,red,M18-34
201,blue,F18-34
202,blue,M18-34
203,blue,F18-34
204,blue,F18-34
