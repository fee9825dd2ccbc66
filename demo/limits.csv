channel,limit
cht,238
egt,900
rpm,2700
oil_temp,116
