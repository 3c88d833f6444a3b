ßy\˜bFñ€Ly~‚|"®i&+Íö/Žm“Ý±2”'