
1530349028 67324 14 2 4465
