# shardmap

An ordered map for Stet programs, divided into key ranges that split and merge by weight and traffic.
