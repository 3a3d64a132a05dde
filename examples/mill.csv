notice,revision,kind,worker,employer,date
n1,0,start,w01,mill,2024-01-08
n2,0,start,w02,mill,2024-01-08
n3,0,start,w03,mill,2024-01-08
n4,0,start,w04,mill,2024-01-08
n5,0,start,w05,mill,2024-01-08
n6,0,start,w06,mill,2024-01-08
n7,0,start,w07,mill,2024-01-08
n8,0,start,w08,mill,2024-01-08
n9,0,start,w09,mill,2024-01-08
n10,0,start,w10,mill,2024-01-08
n11,0,start,w11,mill,2024-01-08
n12,0,start,w12,mill,2024-01-08
n13,0,start,w13,mill,2024-01-08
n14,0,stop,w13,mill,2024-02-09
n15,0,stop,w01,mill,2024-03-29
n16,0,stop,w02,mill,2024-03-29
n17,0,stop,w03,mill,2024-03-29
n18,0,stop,w04,mill,2024-03-29
n19,0,stop,w05,mill,2024-03-29
n20,0,stop,w06,mill,2024-03-29
n21,0,stop,w07,mill,2024-03-29
n22,0,stop,w08,mill,2024-03-29
n23,0,stop,w09,mill,2024-03-29
n24,0,stop,w10,mill,2024-03-29
n25,0,start,w01,mill-2024,2024-04-01
n26,0,start,w02,mill-2024,2024-04-01
n27,0,start,w03,mill-2024,2024-04-01
n28,0,start,w04,mill-2024,2024-04-01
n29,0,start,w05,mill-2024,2024-04-01
n30,0,start,w06,mill-2024,2024-04-01
n31,0,start,w07,mill-2024,2024-04-01
n32,0,start,w08,mill-2024,2024-04-01
n33,0,start,w09,mill-2024,2024-04-01
n34,0,start,w10,mill-2024,2024-04-01
n35,0,start,w11,mill-2024,2024-04-01
n36,0,start,w13,mill-2024,2024-05-06
n37,0,start,w14,mill-2024,2042-05-13
n37,1,start,w14,mill-2024,2024-05-13
