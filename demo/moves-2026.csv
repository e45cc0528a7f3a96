date,player,move,club
2026-06-01,Jun Sato,demote,
2026-06-29,Walt Okafor,consent_trade,Herons
