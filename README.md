# trackcheck

A Stet package that draws a railway diagram and independently checks the finished pixels.
