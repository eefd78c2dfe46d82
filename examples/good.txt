form
formal
image
imagine
important
Ottawa
other
otherwise
Tehran
untilled
wealthier
Wichita
