Hello {{ customer.name }},

{% if shop.has_club and customer.points >= shop.club_points - 50 -%}
You're {% if customer.points < shop.club_points %}nearly {% endif %}in the {{ shop.name }} club.
{% elif not shop.has_club -%}
Thanks for shopping with us.
{% endif -%}
{% for group in [{"title": "Ready", "items": ready}, {"title": "Saved", "items": customer.saved}] -%}
{{ group.title | upper }}
{% for plant in group.items -%}
* {{ plant }}
{% endfor -%}
{% endfor -%}
{{ shop.motto }}
