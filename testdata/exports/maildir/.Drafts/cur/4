Subject: Draft

Hello
