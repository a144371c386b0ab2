week,minutes
W02,2400
W03,2400
W04,2400
W05,2400
W06,2400
W07,1440
W08,2400
W09,2400
W10,2400
W11,2400
W12,2400
W13,2400
W14,2400
