notice,revision,kind,worker,employer,date
n1,0,start,ann,farm,2024-01-08
n2,0,start,bob,farm,2024-01-15
n3,0,stop,bob,farm,2024-03-29
n3,1,stop,bob,farm,2024-02-29
n4,0,start,bob,farm,2024-05-06
