Baker,Oven,Loaf,Day,Successes,Attempts
Ada,Gas,Buns,Sunday,42,55
Ada,Wood,Buns,Saturday,42,55
Ada,Gas,Baguette,Sunday,6,10
Ada,Wood,Baguette,Sunday,6,10
Ada,Gas,Rye,Saturday,2,5
Ada,Wood,Rye,Sunday,2,5
Ada,Gas,Sourdough,Sunday,1,5
Ada,Wood,Sourdough,Saturday,1,5
Bruno,Gas,Buns,Saturday,34,40
Bruno,Wood,Buns,Sunday,34,40
Bruno,Gas,Baguette,Sunday,19,30
Bruno,Wood,Baguette,Saturday,19,30
Bruno,Gas,Rye,Sunday,7,15
Bruno,Wood,Rye,Sunday,7,15
Bruno,Gas,Sourdough,Saturday,3,10
Bruno,Wood,Sourdough,Sunday,2,10
Cleo,Gas,Buns,Saturday,13,15
Cleo,Wood,Buns,Sunday,13,15
Cleo,Gas,Baguette,Saturday,10,15
Cleo,Wood,Baguette,Saturday,10,15
Cleo,Gas,Rye,Saturday,13,25
Cleo,Wood,Rye,Saturday,13,25
Cleo,Gas,Sourdough,Saturday,4,15
Cleo,Wood,Sourdough,Saturday,4,15
Dev,Gas,Buns,Saturday,4,5
Dev,Wood,Buns,Sunday,5,5
Dev,Gas,Baguette,Sunday,7,10
Dev,Wood,Baguette,Sunday,7,10
Dev,Gas,Rye,Saturday,11,20
Dev,Wood,Rye,Saturday,12,20
Dev,Gas,Sourdough,Sunday,6,20
Dev,Wood,Sourdough,Saturday,7,20
Elsa,Gas,Buns,Sunday,9,10
Elsa,Wood,Buns,Sunday,10,10
Elsa,Gas,Baguette,Saturday,8,10
Elsa,Wood,Baguette,Saturday,7,10
Elsa,Gas,Rye,Saturday,9,15
Elsa,Wood,Rye,Sunday,9,15
Elsa,Gas,Sourdough,Saturday,17,50
Elsa,Wood,Sourdough,Saturday,18,50
