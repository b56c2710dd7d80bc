canner,method,size,count
tall cooker,dial-gauge,quart,7
tall cooker,dial-gauge,pint,10
big pot,water-bath,quart,7
big pot,water-bath,pint,9
