expect summary(1, 1200, 3400, 5600)
  == "Checked 1 delivered output: 1,200 problems, 3,400 accepted, 5,600 notes.\n"
