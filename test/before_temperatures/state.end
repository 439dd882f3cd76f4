
3756050226 17082 32 2 9915
