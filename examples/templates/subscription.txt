SUBSCRIPTION ORDER FORM

Customer: {{customer}}
Start date: {{start: date}}
{{optional purchase_order}}
PO number: {{po: code}}
{{end}}

Product                Seats    Price
{{repeat items}}
{{product}}    {{seats: number}}    {{price: money}}
{{end}}
Total: {{total: money}}

{{customer}} will pay {{total}} within {{days: number}} days of the invoice
date. Fees are not refundable. {{optional renewal}}This order renews each year,
and the fees may then rise by up to {{uplift: percent}}.{{end}} The Master
Agreement governs this order.

Signed by {{signer}} {{title}} on {{signed: date}}.
