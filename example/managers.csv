store,manager,from,until
Bath,Raj,,
York,Meg,,
