week,minutes
W1,900
W2,900
W3,480
