notice,revision,kind,worker,employer,date
n1,0,start,w01,mill,2024-01-08
n2,0,start,w02,mill,2024-01-08
n3,0,start,w03,mill,2024-01-08
n4,0,start,w04,mill,2024-01-08
n5,0,start,w05,mill,2024-01-08
n6,0,start,w06,mill,2024-01-08
n7,0,start,w07,mill,2024-01-08
n8,0,start,w08,mill,2024-01-08
n9,0,start,w09,mill,2024-01-08
n10,0,start,w10,mill,2024-01-08
n11,0,start,w11,packer,2024-01-08
n12,0,start,w12,packer,2024-01-08
n13,0,start,w13,packer,2024-01-08
n14,0,start,w14,packer,2024-01-08
n15,0,stop,w01,mill,2024-03-29
n16,0,stop,w02,mill,2024-03-29
n17,0,stop,w03,mill,2024-03-29
n18,0,stop,w04,mill,2024-03-29
n19,0,stop,w05,mill,2024-03-29
n20,0,start,w01,packer,2024-04-01
n21,0,start,w02,packer,2024-04-01
n22,0,start,w03,packer,2024-04-01
n23,0,start,w04,packer,2024-04-01
n24,0,start,w05,packer,2024-04-01
n25,0,start,w06,packer,2024-04-01
n26,0,stop,w06,mill,2024-04-30
