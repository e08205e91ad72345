*í∆ª7ó9l¨≥GKÁsùƒ7ú6⁄1>Uå·S∏¢Ã1V