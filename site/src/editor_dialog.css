.wide { width: 44rem }
