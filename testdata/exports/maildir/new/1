Subject: New

Hello
