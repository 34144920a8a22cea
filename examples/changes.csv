date,name,change,platoon,kelly_group
2027-02-24,Dana Jones,recall,,
2027-03-03,Maria Alvarez,move,A,2
2027-05-29,Linh Tran,move,C,9
2027-06-01,Ben Cole,leave,,
2027-09-01,Eve Park,join,B,4
