¾S˜«™Ë‚4Z’ý /:ñ,Ï‚ùè/åH|i'Ç