
1804426980 29415 10 3 18190
