From MAILER-DAEMON Sun Feb  1 07:00:00 2026
Subject: Text and HTML
Content-Type: multipart/alternative; boundary=b

--b

Thanks
--b
Content-Type: text/html

<p>Thanks</p>
--b--

From MAILER-DAEMON Sun Feb  1 07:00:00 2026
Subject: A picture in the HTML alone
Content-Type: multipart/alternative; boundary=b

--b

Thanks
--b
Content-Type: text/html

<p>Thanks</p><IMG src="https://photos.example/bag.jpg">
--b--

From MAILER-DAEMON Sun Feb  1 07:00:00 2026
Subject: An unnamed photo
Content-Type: multipart/related; boundary=b

--b

Thanks
--b
Content-Type: image/jpeg

JFIF
--b--

From MAILER-DAEMON Sun Feb  1 07:00:00 2026
Subject: A named text
Content-Type: multipart/mixed; boundary=b

--b

Thanks
--b
Content-Type: text/plain; name=receipt.txt

2 drinks
--b--

From MAILER-DAEMON Sun Feb  1 07:00:00 2026
Subject: An enclosed message
Content-Type: multipart/mixed; boundary=b

--b

Thanks
--b
Content-Type: message/rfc822

Subject: Receipt

2 drinks
--b--

From MAILER-DAEMON Sun Feb  1 07:00:00 2026
Subject: A damaged name
Content-Type: multipart/mixed; boundary=b

--b
Content-Disposition: inline; filename*=a; filename*0=b

Thanks
--b--

From MAILER-DAEMON Sun Feb  1 07:00:00 2026
Subject: A part with no boundary
Content-Type: multipart/mixed; boundary=b

--b

Thanks
--b
Content-Type: multipart/related

No refund yet
--b--
