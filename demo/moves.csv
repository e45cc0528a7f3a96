date,player,move,club
2015-01-12,Walt Okafor,sign_major,Owls
2019-06-03,Walt Okafor,injure,
2019-08-20,Walt Okafor,activate,
2026-06-29,Walt Okafor,consent_trade,Herons
2020-06-15,Rafa Ibarra,sign_minor,Herons
2022-05-10,Rafa Ibarra,promote,
2022-06-01,Rafa Ibarra,demote,
2023-03-20,Rafa Ibarra,demote,
2023-07-04,Rafa Ibarra,promote,
2024-05-02,Rafa Ibarra,demote,
2024-05-14,Rafa Ibarra,trade,Pilots
2024-06-11,Rafa Ibarra,promote,
2025-04-20,Rafa Ibarra,clear_waivers,
2025-04-22,Rafa Ibarra,demote,
2025-08-01,Rafa Ibarra,promote,
2023-07-20,Jun Sato,sign_minor,Owls
2025-04-17,Jun Sato,promote,
2026-06-01,Jun Sato,demote,
