from,to,minutes
Old Town,Airport,30
Harbor,Airport,40
Hillside,Airport,45
Old Town,Harbor,15
Old Town,Hillside,20
Harbor,Hillside,30
