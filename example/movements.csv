store,item,at,kind,units
York,drill,2026-12-01T08:00:00Z,opening,12
York,kettle,2026-12-01T08:00:00Z,opening,40
York,razors,2026-12-01T08:00:00Z,opening,80
York,soap,2026-12-01T08:00:00Z,opening,300
Bath,batteries,2026-12-01T08:00:00Z,opening,90
Bath,drill,2026-12-01T08:00:00Z,opening,6
Bath,toaster,2026-12-01T08:00:00Z,opening,25
York,soap,2026-12-30T12:00:00Z,sale,100
York,kettle,2027-01-04T11:00:00Z,sale,3
York,kettle,2027-01-04T12:00:00Z,receipt,10
York,drill,2027-01-05T15:00:00Z,sale,2
Bath,toaster,2027-01-06T13:00:00Z,sale,1
