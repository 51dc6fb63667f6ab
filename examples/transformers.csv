id,class,top_oil_rise,hot_spot_rise,loss_ratio,oil_exponent,winding_exponent,oil_time_hours,winding_time_minutes,hot_spot_limit,prior_load,nameplate_kva
T-101,pole-25,55,25,4,0.8,0.8,3,5,180,700,25
T-102,pole-25,55,25,4,0.8,0.8,3,5,160,700,25
T-201,pad-500,50,28,6.5,0.8,0.8,4.5,8,180,900,500
