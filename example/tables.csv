fruit,pack,size,method,altitude,minutes,add_minutes,pressure,note
,,,,,,,,These fruits and numbers are made up. Copy real ones from a tested source.
moonberries,hot,pint,water-bath,0-1000 ft,15,,,
moonberries,hot,pint,water-bath,1001-6000 ft,15,5,,
moonberries,hot,quart,water-bath,0-1000 ft,15,,,
moonberries,hot,quart,water-bath,1001-6000 ft,15,5,,
star plums,raw,pint,water-bath,0-1000 ft,20,,,
star plums,raw,pint,water-bath,1001-3000 ft,25,,,
star plums,raw,pint,water-bath,3001-6000 ft,30,,,
star plums,hot,quart,dial-gauge,up to 2000 ft,10,,6 psi,
star plums,hot,quart,dial-gauge,2001-4000 ft,10,,7 psi,
star plums,hot,quart,dial-gauge,4001-8000 ft,10,,9 psi,
