Subject: Draft too

Hello
