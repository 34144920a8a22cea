name,platoon,kelly_group
Maria Alvarez,A,1
Tom Brooks,A,2
Wei Chen,A,3
Kate Dunn,A,4
Sam Eze,A,5
Pat Flynn,A,6
Luis Garcia,A,7
Erin Hale,A,8
Ken Ito,A,9
Dana Jones,A,1
Omar Khan,B,1
Ana Lopez,B,2
Jack Moore,B,3
Ivan Novak,B,4
Grace Okafor,B,5
Raj Patel,B,6
Molly Quinn,B,7
Hugo Reyes,B,8
Beth Stone,B,9
Linh Tran,B,5
Ray Udall,C,1
Sofia Vega,C,2
Sean Walsh,C,3
Mei Xu,C,4
Carl Young,C,5
Nina Zeller,C,6
Will Adams,C,7
Tess Burke,C,8
Ben Cole,C,9
