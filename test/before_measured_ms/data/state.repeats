ÏtŽ JåX@6÷qK…\îÝ™eåOƒ£ÔæX:+?N¯