From help@wassalni.example Mon Feb 23 12:00:00 2026
Message-ID: <ack1@demo.example>
In-Reply-To: <mona1@demo.example>
Auto-Submitted: auto-replied
From: help@wassalni.example
To: mona@mail.example
Date: 18 Feb 2026 16:00:02 +0200
Subject: Re: Order #48211 arrived cold

Thank you for writing.

From omar@wassalni.example Mon Feb 23 12:00:00 2026
Message-ID: <omar1@demo.example>
In-Reply-To: <mona2@demo.example>
From: omar@wassalni.example
To: mona@mail.example
Date: 19 Feb 2026 11:30:00 +0200
Subject: Re: Hello?

Sorry, Mona. The refund is on its way.

From help@wassalni.example Mon Feb 23 12:00:00 2026
Message-ID: <ack2@demo.example>
In-Reply-To: <ali1@demo.example>
From: help@wassalni.example
To: ali@mail.example
Date: 20 Feb 2026 00:31:00 +0200
Subject: رد: طلب رقم ٤٨٣٩٠

تم استلام رسالتك.

From omar@wassalni.example Mon Feb 23 12:00:00 2026
Message-ID: <omar2@demo.example>
From: omar@wassalni.example
To: ali@mail.example
Date: 21 Feb 2026 10:15:00 +0200
Subject: Your order 48390

The courier is coming back with it.

From help@wassalni.example Mon Feb 23 12:00:00 2026
Message-ID: <ack3@demo.example>
In-Reply-To: <salma1@demo.example>
From: help@wassalni.example
To: salma@mail.example
Date: 21 Feb 2026 14:00:04 +0200
Subject: Re: Charged twice

Someone will look into this.

From omar@wassalni.example Mon Feb 23 12:00:00 2026
Message-ID: <fwd1@demo.example>
In-Reply-To: <salma1@demo.example>
From: omar@wassalni.example
To: chef@koshary.example
Date: 21 Feb 2026 14:30:00 +0200
Subject: Fwd: Charged twice

Did you get this twice?

From help@wassalni.example Mon Feb 23 12:00:00 2026
Message-ID: <ack4@demo.example>
In-Reply-To: <youssef1@demo.example>
Auto-Submitted: auto-replied
From: help@wassalni.example
To: youssef@mail.example
Date: 22 Feb 2026 21:10:01 +0200
Subject: Re: Coupon refused

Thank you for writing.

From omar@wassalni.example Mon Feb 23 12:00:00 2026
Message-ID: <omar3@demo.example>
In-Reply-To: <youssef1@demo.example>
From: omar@wassalni.example
To: youssef@mail.example
Date: 22 Feb 2026 21:35:00 +0200
Subject: Re: Coupon refused

It works now.
