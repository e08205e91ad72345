
1464012975 20259 51 2 6161
