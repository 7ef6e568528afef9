SUBSCRIPTION ORDER FORM

Customer: Acme Holdings, Inc.
Start date: March 1, 2026

Product                Seats    Price
Analytics 360             25    $12,000.00
Premium Support            1     $3,000.00
Total: $15,000.00

Acme Holdings, Inc. will pay $13,500 within 30 business
days of the invoice date. Customer may cancel at any
time. This order renews each year, and the fees may then
rise by up to 5%. The Master Agreement governs this
order.

Signed by Ann Lee Director on 2026-02-20.
