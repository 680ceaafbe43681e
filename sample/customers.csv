name,city,age,member,spent,last order,email
Ann Archer,Leeds,34,yes,420.50,2026-11-02,ann@example.org
Bilal Shah,York,67,no,85,2026-03-14,
Cara Doyle,Leeds,,yes,1250,2026-12-19,cara@example.org
Dev Patel,Hull,45,no,15.99,2024-07-30,dev@example.org
Edith Moss,York,72,yes,310,2026-09-08,
Femi Okoro,Leeds,29,no,,,femi@example.org
Grace Lin,,58,yes,640,2026-10-21,grace@example.org
Hugh Price,Hull,65,,99.90,2025-12-01,
Ines Costa,Leeds,70,no,205,2026-06-17,ines@example.org
Jon Reed,York,41,yes,1999.99,2026-12-28,jon@example.org
Kofi Mensah,Bradford,23,no,42,2026-01-09,kofi@example.org
Lena Müller,Leeds,52,yes,770,2025-05-23,lena@example.org
Mo Farouk,Bradford,,no,130,2026-08-04,
Nia Evans,York,38,,560,2026-11-15,nia@example.org
Owen Bell,Hull,81,yes,25,2023-02-11,
Pia Novak,Leeds,19,no,60,2026-12-05,pia@example.org
