item,unit_value
batteries,4.50
drill,129.00
kettle,24.99
razors,8.00
soap,1.20
toaster,32.00
