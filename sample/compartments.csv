compartment,x_min,x_max,y_min,y_max,z_min,z_max
Tanks > Day tank,9,10.5,2.5,4.5,2.5,4.2
Tanks > Fuel port,18,28,0,4.5,0,1.2
Tanks > Fuel starboard,18,28,-4.5,0,0,1.2
Tanks > Fresh water,28,34,-4.5,4.5,0,1.2
Tanks > Forepeak,38,42,-4.5,4.5,0,4.2
Machinery spaces > Steering gear room,-1,4,-4.5,4.5,0,4.2
Machinery spaces > Engine room,4,18,-4.5,4.5,0,4.2
Machinery spaces > Engine room,14,18,-1.5,1.5,4.2,9.2
Machinery spaces > Thruster room,34,38,-4.5,4.5,0,4.2
Working spaces > Hold,18,28,-4.5,4.5,1.2,4.2
Working spaces > Aft deck,-1,18,-4.5,4.5,4.2,9.2
Working spaces > Laboratory,18,24,-4.5,4.5,4.2,6.7
Working spaces > Wheelhouse,24,32,-3.5,3.5,6.7,9.2
Accommodation > Cabins,28,34,-4.5,4.5,1.2,4.2
Accommodation > Mess and galley,24,34,-4.5,4.5,4.2,6.7
Accommodation > Forecastle store,34,42,-4.5,4.5,4.2,6.7
