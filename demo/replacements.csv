time,probe,note
2026-11-10T17:00:00+09:30,cht5,the new probe reads 14 degrees lower
