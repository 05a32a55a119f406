# kilns
Takes several tile kilns through their firing programs, under one power cap.
