ЬfЬЦўЌeЁj^9НЗ…ѓЄoнн/’Ќu†е–›ВI‡