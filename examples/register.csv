from,to,kind,first,last
mill,packer,spin_off,2024-04-01,2024-04-30
packer,mill,unrelated,2024-01-01,2029-12-31
