date,player,club,level,injured,service,club_service,options_left
2026-01-01,Jun Sato,Owls,top,no,0.165,0.165,3
2026-01-01,Rafa Ibarra,Pilots,top,no,2.000,1.025,0
2026-01-01,Walt Okafor,Owls,top,no,11.000,11.000,3
