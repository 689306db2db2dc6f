¼—‡ŸÛOÈWÑM5¥ë™#Ï8Šsçl3z$X²ðyõ®p¼Ò