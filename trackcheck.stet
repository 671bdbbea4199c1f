// Draws a railway diagram, and independently checks the finished pixels.

pub module
