variant,visitors,purchases,split
control,20000,600,50
one-page,10050,420,25
big-button,9950,310,25
