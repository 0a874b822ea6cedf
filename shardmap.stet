// An ordered map that's divided into key ranges, which split and merge by weight and traffic.

pub module
