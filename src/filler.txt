about after again all almost already also always amazing and another any anyone anything are aren
around audio awesome aww awww back beautiful because been before being best better both but came
can cannot come coming could couldn cute day deleted did didn does doesn doing don done down each
edited else even ever every everyone everything few finally for forwarded found from get gets
getting gif going gone good gorgeous got great had haha hahaha happy has hasn have haven having
hello her here hers hey him his hope how image into isn its just know last let like little lol look
looked looking looks lot love loved lovely made make many may message more most much must need
never next nice not nothing now null off okay omg omitted once one ones only other our ours out
over photo photos pic pics picture pictures please really said same say see send sending sent she
should some someone something soon sorry sticker still such sure sweet take taken than thank thanks
that the their them then there these they thing things think this those though through time times
today tomorrow tonight too took two until very video want was wasn way well went were weren what
when where which while who why will with won wonderful would wouldn wow yeah yes yesterday yet you
your yours
