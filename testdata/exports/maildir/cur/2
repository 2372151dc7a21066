Subject: Seen

Hello
