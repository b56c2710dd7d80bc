fruit,pack,size,count
moonberries,hot,quart,9
moonberries,hot,pint,4
moonberries,raw,pint,2
star plums,raw,pint,6
star plums,hot,quart,5
cloud pears,hot,pint,1
