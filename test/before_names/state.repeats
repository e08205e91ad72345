фнАб»Уf/аaи¤О|A*йK$(IБp\к]7коќо‡