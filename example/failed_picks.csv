store,item,at,wanted
Bath,batteries,2027-01-05T10:00:00Z,2
Bath,batteries,2027-01-06T10:00:00Z,1
Bath,batteries,2027-01-07T10:00:00Z,4
