// Finds thick and thin places in running yarn, classifies them, and points to worn rollers.

pub module
