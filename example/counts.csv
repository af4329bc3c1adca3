store,item,at,counted_by,units
York,razors,2026-12-08T09:00:00Z,Ann,77
Bath,batteries,2026-12-15T09:00:00Z,Cy,90
York,razors,2026-12-22T09:00:00Z,Bob,74
York,soap,2026-12-24T06:00:00Z,Ann,300
York,kettle,2027-01-04T09:00:00Z,Ann,34
York,kettle,2027-01-04T16:00:00Z,Bob,41
York,drill,2027-01-05T09:00:00Z,Ann,11
York,razors,2027-01-05T09:30:00Z,Ann,72
Bath,toaster,2027-01-06T09:00:00Z,Cy,20
Bath,toaster,2027-01-06T17:00:00Z,Di,21
Bath,drill,2027-01-07T09:00:00Z,Cy,4
