Gardener,Seed,Successes,Attempts
Hana,Radish,72,90
Hana,Carrot,10,20
Hana,Parsnip,2,10
Ivo,Radish,18,20
Ivo,Carrot,24,40
Ivo,Parsnip,12,40
Ivo,Orchid,2,20
Jo,Radish,34,40
Jo,Carrot,18,40
Jo,Parsnip,8,20
Jo,Orchid,0,10
