Spring,Fukuoka,Kyoto,Kanazawa,Sendai,Akita,Hirosaki,Hakodate
Spring 1,26 Mar,30 Mar,4 Apr,10 Apr,18 Apr,23 Apr,28 Apr
Spring 2,25 Mar,1 Apr,6 Apr,10 Apr,17 Apr,25 Apr,29 Apr
Spring 3,27 Mar,2 Apr,6 Apr,11 Apr,18 Apr,23 Apr,30 Apr
Spring 4,31 Mar,3 Apr,9 Apr,12 Apr,20 Apr,24 Apr,1 May
Spring 5,6 Apr,10 Apr,16 Apr,22 Apr,28 Apr,3 May,10 May
Spring 6,24 Mar,2 Apr,5 Apr,11 Apr,18 Apr,24 Apr,30 Apr
Spring 7,1 Apr,6 Apr,11 Apr,15 Apr,23 Apr,28 Apr,6 May
Spring 8,27 Mar,2 Apr,7 Apr,12 Apr,19 Apr,24 Apr,1 May
Spring 9,29 Mar,4 Apr,10 Apr,15 Apr,22 Apr,28 Apr,7 May
Spring 10,30 Mar,3 Apr,8 Apr,13 Apr,18 Apr,26 Apr,2 May
Spring 11,28 Mar,2 Apr,8 Apr,14 Apr,22 Apr,27 Apr,3 May
Spring 12,2 Apr,8 Apr,11 Apr,15 Apr,22 Apr,28 Apr,5 May
Spring 13,2 Apr,8 Apr,12 Apr,15 Apr,24 Apr,30 Apr,6 May
Spring 14,26 Mar,3 Apr,6 Apr,11 Apr,19 Apr,22 Apr,1 May
Spring 15,27 Mar,3 Apr,7 Apr,12 Apr,17 Apr,22 Apr,29 Apr
Spring 16,26 Mar,2 Apr,7 Apr,11 Apr,19 Apr,24 Apr,2 May
Spring 17,26 Mar,3 Apr,8 Apr,12 Apr,18 Apr,23 Apr,1 May
Spring 18,27 Mar,1 Apr,6 Apr,15 Apr,21 Apr,26 Apr,5 May
Spring 19,22 Mar,28 Mar,3 Apr,7 Apr,17 Apr,22 Apr,2 May
Spring 20,25 Mar,31 Mar,2 Apr,6 Apr,15 Apr,20 Apr,25 Apr
Spring 21,26 Mar,1 Apr,8 Apr,12 Apr,20 Apr,23 Apr,30 Apr
Spring 22,25 Mar,30 Mar,6 Apr,12 Apr,18 Apr,24 Apr,30 Apr
Spring 23,26 Mar,31 Mar,5 Apr,10 Apr,18 Apr,23 Apr,30 Apr
Spring 24,1 Apr,7 Apr,11 Apr,15 Apr,24 Apr,28 Apr,7 May
Spring 25,28 Mar,1 Apr,9 Apr,13 Apr,20 Apr,26 Apr,5 May
Spring 26,28 Mar,4 Apr,8 Apr,15 Apr,23 Apr,27 Apr,5 May
Spring 27,27 Mar,2 Apr,8 Apr,15 Apr,22 Apr,26 Apr,4 May
Spring 28,28 Mar,3 Apr,7 Apr,13 Apr,22 Apr,26 Apr,3 May
Spring 29,28 Mar,2 Apr,8 Apr,13 Apr,19 Apr,24 Apr,1 May
Spring 30,22 Mar,31 Mar,5 Apr,10 Apr,18 Apr,24 Apr,30 Apr
Spring 31,28 Mar,4 Apr,8 Apr,12 Apr,18 Apr,23 Apr,30 Apr
Spring 32,30 Mar,7 Apr,10 Apr,16 Apr,23 Apr,26 Apr,4 May
Spring 33,26 Mar,30 Mar,6 Apr,10 Apr,18 Apr,23 Apr,30 Apr
Spring 34,24 Mar,31 Mar,6 Apr,11 Apr,15 Apr,18 Apr,26 Apr
Spring 35,24 Mar,30 Mar,6 Apr,11 Apr,17 Apr,24 Apr,2 May
Spring 36,28 Mar,3 Apr,7 Apr,12 Apr,21 Apr,25 Apr,3 May
Spring 37,25 Mar,29 Mar,5 Apr,9 Apr,16 Apr,21 Apr,28 Apr
Spring 38,2 Apr,5 Apr,10 Apr,17 Apr,22 Apr,27 Apr,5 May
Spring 39,2 Apr,9 Apr,13 Apr,16 Apr,22 Apr,26 Apr,2 May
Spring 40,27 Mar,4 Apr,7 Apr,11 Apr,20 Apr,23 Apr,1 May
