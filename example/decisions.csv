store,item,counted_at,counted_by,difference,at,manager,verdict
York,drill,2027-01-05T09:00:00Z,Ann,-1,2027-01-06T08:00:00Z,Meg,approve
Bath,drill,2027-01-07T09:00:00Z,Cy,-2,2027-01-07T12:00:00Z,Di,approve
