river,from,to,metres
Alder,source,weir,2500
Alder,weir,fork,1400
Alder,fork,mill,800
Alder,mill,quay,1200
Otter Brook,spring,otter-pool,900
Otter Brook,otter-pool,fork,600
